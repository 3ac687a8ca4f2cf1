ELFS FUNS NTHS

ACNES CHICS CUTES DANGS DATAS DEERS FLAKS GLAMS HARDS HECKS HERES JUDOS KENOS LATES OVUMS PURES
SAMES SUEDS
