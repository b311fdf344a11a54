order,across,length_mm,width_mm,height_mm,panels_mm,board
wine,2,400,200,150,,C
pads,3,,,,600,B
mix,1,400,300,250,,
mix,2,,,,150+400,
mix,1,,,,120+200+120+200,
