order,across,length_mm,width_mm,height_mm
wine,3,330,250,340
fruit,2,600,400,180
fruit,2,400,300,120
books,5,310,220,150
pizza,4,360,360,45
moving,2,600,450,500
moving,1,300,200,200
