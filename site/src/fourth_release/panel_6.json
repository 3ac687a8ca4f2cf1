{"panel":6,"hints":9,"loom":{"puzzle":{"rows":["Q0lWSUM=","RElOR08=","U0VXRVI=","Q09DT0E=","U0hBTEw="],"strips":[{"letters":"T1RDRFNDUw==","start":2},{"letters":"SUlFT0hDTA==","start":0},{"letters":"UFZOV0NBTg==","start":1},{"letters":"SUdFT0xFUg==","start":0},{"letters":"Q09SQUw=","start":0}],"gap":4},"order":[0,1,2,3,4],"slides":[2,0,1,0,0],"lettering":"Q09SQUw=","pinned":5,"stitched":5},"sewn":[{"rows":["QVJF","SUxM","R1VN"],"motto":"RUxN","motto_place":2,"order":[0,1,2],"hints":0},{"rows":["VEhFTQ==","REFNUA==","U05BRw==","RURJVA=="],"motto":"SEFORA==","motto_place":1,"order":[0,1,2,3],"hints":0},{"rows":["UE9TVA==","UE9OWQ==","Tk9PSw==","RkFXTg=="],"motto":"U05PVw==","motto_place":2,"order":[0,1,2,3],"hints":0},{"rows":["RlJPRw==","VkVFUg==","Q09MQQ==","WklOQw==","SE9TRQ=="],"motto":"R1JBQ0U=","motto_place":3,"order":[0,1,2,3],"hints":0},{"rows":["VEhFU0U=","U0NPT1Q=","VkFMVUU=","U0hBTEw="],"motto":"U09VTA==","motto_place":3,"order":[0,1,2,3,4],"hints":0},{"rows":["Q0xJTkc=","UEFORUw=","RkxVS0U=","TUVESUE=","TU9ERU0="],"motto":"R0xFQU0=","motto_place":4,"order":[0,1,2,3,4],"hints":0},{"rows":["Q0lWSUM=","RElOR08=","U0VXRVI=","Q09DT0E=","U0hBTEw="],"motto":"Q09SQUw=","motto_place":4,"order":[0,1,2,3,4],"hints":9}]}
