{"team":{"poets":[{"id":1,"name":"Imani"},{"id":2,"name":"Dev"},{"id":3,"name":"Rosa"},{"id":4,"name":"Theo"},{"id":5,"name":"June"}],"poems":[{"id":6,"title":"Group Chat, 3 A.M.","first_line":"Is anyone up, or is it just the moon typing","cast":[1,2,4],"moods":["funny","strange"],"rehearsals":[176,183,179,174]},{"id":7,"title":"Fire Drill","first_line":"We learned to line up before we learned to read","cast":[1,2,3,4],"moods":["fierce","political"],"rehearsals":[186,181,177,175,178,174]},{"id":8,"title":"Two Truths and a Landlord","first_line":"The heat works. The check is in the mail","cast":[2,3],"moods":["funny","political"],"rehearsals":[198,188,182,177,179]},{"id":9,"title":"Duet for One Umbrella","first_line":"You always take the wet shoulder","cast":[1,4],"moods":["tender","joyful"],"rehearsals":[165,171,168,170]},{"id":10,"title":"Call and Response","first_line":"When I say alive, you say still","cast":[3,5],"moods":["fierce","joyful"],"rehearsals":[172,180,176]},{"id":11,"title":"Say My Whole Name","first_line":"It has four syllables and you will use them all","cast":[1],"moods":["fierce","political"],"rehearsals":[204,195,189,184,178,186,176]},{"id":12,"title":"Hot Comb Gospel","first_line":"On Saturdays the kitchen was a church","cast":[1],"moods":["tender","joyful"],"rehearsals":[174,169,182,177,172]},{"id":13,"title":"Ode to My Father's Voicemail","first_line":"Hello. This is your father. That is all","cast":[2],"moods":["funny","tender"],"rehearsals":[168,175,171,163,178,170]},{"id":14,"title":"Random Screening","first_line":"I have won this lottery eleven times","cast":[2],"moods":["fierce","political"],"rehearsals":[185,194,188,199,203]},{"id":15,"title":"What the River Kept","first_line":"One shoe, the good spoons, the month of May","cast":[3],"moods":["tender","grieving"],"rehearsals":[212,201,188,197,186,194]},{"id":16,"title":"Abuela Reviews the Afterlife","first_line":"Three stars. Nobody here eats","cast":[3],"moods":["funny","grieving"],"rehearsals":[179,193,184,176,181,175]},{"id":17,"title":"The Moth Explains Himself","first_line":"In my defense, it looked like a door","cast":[4],"moods":["tender","strange"],"rehearsals":[]},{"id":18,"title":"Inventory of My Brother's Room","first_line":"Item: one alarm clock, still set","cast":[4],"moods":["grieving"],"rehearsals":[187,190,183]},{"id":19,"title":"Self-Portrait as Vending Machine","first_line":"Everything you want is right behind the glass","cast":[5],"moods":["funny","strange"],"rehearsals":[158,166,161]}],"next_id":20},"bout":{"rules":{"rounds":4,"time_limit":180,"grace":10,"max_appearances":2,"max_solos":1,"min_groups":0,"max_groups":2},"performed":[{"poem":6,"cast":[1,2,4]}],"absent":[5]}}