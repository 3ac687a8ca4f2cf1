{"panel":14,"hints":0,"loom":{"puzzle":{"rows":["U0lS","RVlF","QUxM"],"strips":[{"letters":"U0VB","start":0},{"letters":"QUlZTA==","start":1},{"letters":"UkVMWQ==","start":0}],"gap":0},"order":[0,2,1],"slides":[0,1,1],"lettering":"X19f","pinned":1,"stitched":0},"sewn":[{"rows":["SVRT","UEVH","TkFQ"],"motto":"VEVB","motto_place":1,"order":[0,1,2],"hints":5},{"rows":["VEhFTQ==","REFNUA==","U05BRw==","RURJVA=="],"motto":"SEFORA==","motto_place":1,"order":[0,1,2,3],"hints":6},{"rows":["UE9TSA==","TEVORA==","TE9PVA==","UEFXTg=="],"motto":"U05PVw==","motto_place":2,"order":[0,1,2,3],"hints":7},{"rows":["RlJPRw==","VkVFUg==","Q09MQQ==","WklOQw==","SE9TRQ=="],"motto":"R1JBQ0U=","motto_place":3,"order":[0,1,2,3],"hints":8},{"rows":["VEhFU0U=","U0NPT1Q=","VkFMVUU=","U0hBTEw="],"motto":"U09VTA==","motto_place":3,"order":[0,1,2,3,4],"hints":8},{"rows":["Q0xJTkc=","UEFORUw=","RkxVS0U=","TUVESUE=","TU9ERU0="],"motto":"R0xFQU0=","motto_place":4,"order":[0,1,2,3,4],"hints":8},{"rows":["Q0lWSUM=","RElOR08=","U0VXRVI=","Q09DT0E=","U0hBTEw="],"motto":"Q09SQUw=","motto_place":4,"order":[0,1,2,3,4],"hints":9},{"rows":["Tk9U","TElF","U1BB"],"motto":"VEVB","motto_place":2,"order":[0,1,2],"hints":4},{"rows":["VEhBVA==","TE9BTg==","T01JVA==","REVGVA=="],"motto":"SE9NRQ==","motto_place":1,"order":[0,1,2,3],"hints":6},{"rows":["SVNMRQ==","R0FJVA==","U0xJUA==","U1RVTg=="],"motto":"U0FMVA==","motto_place":1,"order":[0,1,2,3],"hints":6},{"rows":["T01FTg==","UkVFRA==","VFJPVA==","RklTVA==","SVRDSA=="],"motto":"TUVSSVQ=","motto_place":1,"order":[0,1,2,3],"hints":8},{"rows":["VFJPTEw=","RVhQRUw=","VEVBU0U=","UkFMTFk="],"motto":"T1BBTA==","motto_place":2,"order":[0,1,2,3,4],"hints":5},{"rows":["RFJPT0w=","QURPUkU=","QkxPT00=","TUFOR08=","QlJPV04="],"motto":"TEVNT04=","motto_place":4,"order":[0,1,2,3,4],"hints":7},{"rows":["VFJJQUw=","Q0hJTEk=","U1BSSUc=","VE9PVEg=","U1BFTlQ="],"motto":"TElHSFQ=","motto_place":4,"order":[0,1,2,3,4],"hints":8}]}
