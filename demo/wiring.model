MODEL mm;
#10=FLOOR('First',3050);
#20=MATERIAL('Copper',8960);
DATA;
#21=SOCKET('Cook''s socket #23',#10,#22,#23);
#22=POINT(4200,120);
#23=CABLE('Ring #20',#10,#20,((0,120),(4200,120)),230);
END;
