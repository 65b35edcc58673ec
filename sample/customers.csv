customer,min_shelf_life_days,name
1001,0,Pharmacie de la Gare
1002,180,Clinique des Oliviers
END OF FILE
