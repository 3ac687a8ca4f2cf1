{"panel":21,"hints":1,"loom":{"puzzle":{"rows":["U1BB","U0tJ","T1VS"],"strips":[{"letters":"QlNTTw==","start":1},{"letters":"UEtVVQ==","start":0},{"letters":"QUlS","start":0}],"gap":2},"order":[0,1,2],"slides":[1,0,0],"lettering":"X19f","pinned":2,"stitched":0},"sewn":[{"rows":["SVRT","UEVH","TkFQ"],"motto":"VEVB","motto_place":1,"order":[0,1,2],"hints":5},{"rows":["VEhFTQ==","REFNUA==","U05BRw==","RURJVA=="],"motto":"SEFORA==","motto_place":1,"order":[0,1,2,3],"hints":6},{"rows":["UE9TSA==","TEVORA==","TE9PVA==","UEFXTg=="],"motto":"U05PVw==","motto_place":2,"order":[0,1,2,3],"hints":7},{"rows":["RlJPRw==","VkVFUg==","Q09MQQ==","WklOQw==","SE9TRQ=="],"motto":"R1JBQ0U=","motto_place":3,"order":[0,1,2,3],"hints":8},{"rows":["VEhFU0U=","U0NPT1Q=","VkFMVUU=","U0hBTEw="],"motto":"U09VTA==","motto_place":3,"order":[0,1,2,3,4],"hints":8},{"rows":["Q0xJTkc=","UEFORUw=","RkxVS0U=","TUVESUE=","TU9ERU0="],"motto":"R0xFQU0=","motto_place":4,"order":[0,1,2,3,4],"hints":8},{"rows":["Q0lWSUM=","RElOR08=","U0VXRVI=","Q09DT0E=","U0hBTEw="],"motto":"Q09SQUw=","motto_place":4,"order":[0,1,2,3,4],"hints":9},{"rows":["Tk9U","TElF","U1BB"],"motto":"VEVB","motto_place":2,"order":[0,1,2],"hints":4},{"rows":["VEhBVA==","TE9BTg==","T01JVA==","REVGVA=="],"motto":"SE9NRQ==","motto_place":1,"order":[0,1,2,3],"hints":6},{"rows":["SVNMRQ==","R0FJVA==","U0xJUA==","U1RVTg=="],"motto":"U0FMVA==","motto_place":1,"order":[0,1,2,3],"hints":6},{"rows":["T01FTg==","UkVFRA==","VFJPVA==","RklTVA==","SVRDSA=="],"motto":"TUVSSVQ=","motto_place":1,"order":[0,1,2,3],"hints":8},{"rows":["VFJPTEw=","RVhQRUw=","VEVBU0U=","UkFMTFk="],"motto":"T1BBTA==","motto_place":2,"order":[0,1,2,3,4],"hints":5},{"rows":["RFJPT0w=","QURPUkU=","QkxPT00=","TUFOR08=","QlJPV04="],"motto":"TEVNT04=","motto_place":4,"order":[0,1,2,3,4],"hints":7},{"rows":["VFJJQUw=","Q0hJTEk=","U1BSSUc=","VE9PVEg=","U1BFTlQ="],"motto":"TElHSFQ=","motto_place":4,"order":[0,1,2,3,4],"hints":8},{"rows":["U0lS","RU5E","QVJL"],"motto":"U0VB","motto_place":0,"order":[0,1,2],"hints":4},{"rows":["VkVTVA==","TEVBRA==","TVVMRQ==","SU5UTw=="],"motto":"U0FMVA==","motto_place":2,"order":[0,1,2,3],"hints":6},{"rows":["UlVJTg==","RUFTRQ==","U1RPUA==","VEhFWQ=="],"motto":"UkVTVA==","motto_place":0,"order":[0,1,2,3],"hints":6},{"rows":["QkFORA==","UlVMRQ==","QVVOVA==","SVRFTQ==","RFJJUA=="],"motto":"QlJBSUQ=","motto_place":0,"order":[0,1,2,3],"hints":7},{"rows":["U1RPTVA=","TUVESUE=","VFdFRVQ=","RkxBU0g="],"motto":"UEFUSA==","motto_place":4,"order":[0,1,2,3,4],"hints":6},{"rows":["QlJBU1M=","RklGVEg=","SEVMTE8=","UlVMRVI=","U0FMVkU="],"motto":"U0hPUkU=","motto_place":4,"order":[0,1,2,3,4],"hints":8},{"rows":["VE9QSUM=","UE9LRVI=","UEFSS0E=","U0hFQUY=","TUVBTlQ="],"motto":"Q1JBRlQ=","motto_place":4,"order":[0,1,2,3,4],"hints":9}]}
