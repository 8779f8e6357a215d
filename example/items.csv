tag,type
S1,sheet
S2,sheet
S3,sheet
T1,towel
