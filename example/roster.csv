number,name,room
305179,Ann Lee,101
301579,Bo Okafor,101
846201,Cy Novak,102
846202,Di Haddad,102
729438,Eve Tanaka,102
058816,José de la Peña,101
417730,Margaret Smith,101
962054,Ravi Iyer,102
583967,Tom Becker,102
