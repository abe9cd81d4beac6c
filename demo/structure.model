MODEL m;
#1=FLOOR('Ground',0);
#2=FLOOR('First',3.048);
#3=MATERIAL('Brick',1900);
DATA;
#4=WALL('Wall #1',#2,#3,#5,#6,0.24);
#5=POINT(0,0);
#6=POINT(12.5,0);
END;
