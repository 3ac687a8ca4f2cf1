{"panel":1,"hints":1,"loom":{"puzzle":{"rows":["VEhFTQ==","REFNUA==","U05BRw==","RURJVA=="],"strips":[{"letters":"VERTRUQ=","start":0},{"letters":"SEFORA==","start":0},{"letters":"RU1BSUc=","start":0},{"letters":"TVBHVEU=","start":0}],"gap":1},"order":[0,1,3,2],"slides":[0,0,0,0],"lettering":"SF9fXw==","pinned":2,"stitched":0},"sewn":[{"rows":["SVRT","UEVH","TkFQ"],"motto":"VEVB","motto_place":1,"order":[0,1,2],"hints":0}]}
