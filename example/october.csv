person,table,state,district,count
ann,logins,Ohio,North,3
ann,logins,Ohio,South,1
bob,logins,Ohio,South,4
