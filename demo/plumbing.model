MODEL ft;
#1=FLOOR('First',10);
#2=MATERIAL('Copper',8960);
DATA;
/* This replaces pipe #2. */
#3=PIPE('Riser #1',#1,#2,((0,1),(15,1)),0.0625);
END;
