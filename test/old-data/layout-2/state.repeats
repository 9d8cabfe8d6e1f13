	¨|öõw~>À6ÿÄ¬òm•èÜË×H4´CÚwØ,