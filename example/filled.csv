item,object,title,ref,label,language,decision
1,,,term:4,schaal,,dienschaal
1,BK-202,Schaal met molen,term:4,schaal,,
1,BK-203,Koperen schaal,term:4,schaal,,later
2,,,,schaal,,
2,BK-204,Schaal uit een apotheek,,schaal,,weegschaal <term:5>
