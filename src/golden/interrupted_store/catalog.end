
1614827184 59 2 1 15
