person,table,state,district,count
ann,logins,Ohio,North,3
ann,logins,Utah,East,2
cy,logins,Utah,West,1
