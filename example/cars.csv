name,inner_mm,outer_mm,max_height_mm,height_change_percent,min_rim_inches,min_rim_width_percent,max_rim_width_percent
coupe,170,100,700,2,18,82,100
coupe rear,190,115,700,2,18,82,100
truck,150,175,830,3,15,65,90
