order,across,length_mm,width_mm,height_mm
books,5,310,220,150
pizza,4,360,360,45
moving,2,600,450,500
moving,1,300,200,200
