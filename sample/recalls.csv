product,batch,notice
6118000000013,AX204,Particles found in the blisters
END OF FILE
