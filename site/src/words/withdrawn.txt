DATAS LATES NTHS OVUMS SUEDS
