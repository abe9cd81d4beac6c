MODEL mm;
#1=FLOOR('Ground',0);
#2=FLOOR('First',3048);
#3=MATERIAL('Brick',1900);
#4=MATERIAL('Copper',8960);
#5=FLOOR('First',3050);
DATA;
#6=WALL('Wall #1',#2,#3,#7,#8,240);
#7=POINT(0,0);
#8=POINT(12500,0);
/* This replaces pipe #2. */
#9=PIPE('Riser #1',#2,#4,((0,304.8),(4572,304.8)),19.05);
#10=SOCKET('Cook''s socket #23',#5,#11,#12);
#11=POINT(4200,120);
#12=CABLE('Ring #20',#5,#4,((0,120),(4200,120)),230);
END;
