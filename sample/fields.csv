identifier,meaning,min_length,max_length,description
00,other,18,18,shipping container code
01,product,14,14,GTIN
10,batch,1,20,batch or lot number
11,other,6,6,production date
17,expiry,6,6,expiry date
21,serial,1,20,serial number
30,other,1,8,count of items
240,other,1,30,additional product identification
END OF FILE
