2Û־9FטW\kתדkU­B•"ׂJּ&Rצ~da@ ₪ק«ט