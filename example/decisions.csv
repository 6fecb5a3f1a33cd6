decision,sheet,number,note
match,p3,846202,signed on the back
set aside,p7,,a visitor
absent,,583967,sent a sick note
