product,serial,batch,expiry,holds,case_product,case_serial
16118000000010,C100,AX117,2039-06-30,2,,
06118000000013,P1,AX117,2039-06-30,0,16118000000010,C100
06118000000013,P2,AX117,2039-06-30,0,16118000000010,C100
26118000000017,C200,MIX9,2039-06-30,2,,
06118000000020,P3,KD31,2039-09-30,0,26118000000017,C200
16118000000010,C201,MIX9,2039-06-30,2,26118000000017,C200
06118000000013,P4,AX117,2039-06-30,0,16118000000010,C201
06118000000013,P5,AX204,2039-08-31,0,16118000000010,C201
END OF FILE
