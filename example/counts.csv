table,state,district,count
logins,Ohio,North,18250
logins,Ohio,South,9400
logins,Utah,East,3120
logins,Utah,West,12
forms,Ohio,North,2210
forms,Ohio,South,870
forms,Utah,East,305
forms,Utah,West,0
