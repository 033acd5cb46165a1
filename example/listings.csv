id,title,company,location,pay,description
101,"Registered Nurse, Night Shift",Lakeside Hospital,"Chicago, IL",$42-51 an hour,"Three 12-hour nights a week on a 28-bed surgical ward. You'll need an Illinois RN license and a year of acute care."
102,ICU Nurse (7pm to 7am),St. Brendan Medical Center,"Evanston, IL",$48-58 an hour,"Care for one or two critical patients overnight. Two years in intensive care are required."
103,School Nurse,Oak Hollow Schools,"Oak Park, IL","$61,000 a year","Weekdays from 8 to 3, with summers off. Run the health office of an elementary school."
104,Night Shift Stocker,Greenway Grocers,"Chicago, IL",$18 an hour,"Unload trucks and fill shelves from 10pm to 6am. No experience is needed."
105,Overnight Nursing Assistant,Maple Court Senior Living,"Skokie, IL",$21 an hour,"Help residents through the night, under a registered nurse. You'll need a CNA certificate."
106,Nurse Recruiter,Brightpath Staffing,Remote,"$58,000 and commission","Find and place travel nurses. This is a sales job, with no clinical work."
201,Senior Python Engineer,Tidewater Labs,Remote,"$150,000-175,000","Build billing services in Python and Postgres, on a team that's spread over four time zones."
202,Backend Developer (Django),Fernleaf,Work from home,"$115,000-135,000","Own the API behind a garden planning app. We meet in person once a year."
203,Python Developer,Northgate Trading,"New York, NY","$160,000-190,000","Write research tools for traders. Five days a week in our Manhattan office."
204,Remote Java Developer,Calder Insurance,Remote,"$120,000-140,000","Maintain claims systems in Java and Spring."
205,Reptile Keeper,Prairie Zoo,"Peoria, IL",$19 an hour,"Feed and care for pythons, boas and tortoises, and give two talks a day."
301,"Barista, Part Time",Little Owl Coffee,"Chicago, IL",$17 an hour and tips,"About 20 hours a week, mostly mornings. We'll teach you to pull a good shot."
302,Weekend Coffee Bar Attendant,Harbor Books,"Evanston, IL",$17.50 an hour,"Make espresso drinks on Saturdays and Sundays in our bookshop's café."
303,Café Manager,Little Owl Coffee,"Chicago, IL","$54,000 a year","Full time. Hire and schedule eight baristas, and cover the bar at busy times."
304,Part-Time Bartender,The Copper Still,"Chicago, IL",$12 an hour and tips,"Friday and Saturday nights at a busy cocktail bar."
401,CDL-A Truck Driver,Midland Freight,"Joliet, IL","$78,000 a year","Regional routes in late-model trucks. Home every weekend."
402,"Tanker Driver, Class A",Prairie Fuel,"Gary, IN",$34 an hour,"Local fuel deliveries. You'll need a CDL with tanker and hazmat endorsements."
403,Van Delivery Driver,Swiftbox,"Cicero, IL",$21 an hour,"Deliver parcels in a cargo van. An ordinary license is enough."
404,Device Driver Engineer,Kestrel Systems,Remote,"$145,000-170,000","Write Linux kernel drivers in C for our network cards."
405,Forklift Operator,Midland Freight,"Joliet, IL",$22 an hour,"Load trailers and move pallets in our warehouse. We pay for certification."
406,Warehouse Associate,Swiftbox,"Cicero, IL",$19.50 an hour,"Pick, pack and ship orders. Day and evening shifts are open."
501,Junior Accountant,Hale & Porter,"Chicago, IL","$56,000 a year","Reconcile accounts and help with the monthly close. New graduates are welcome."
502,Graduate Audit Associate,Whitlock Partners,"Chicago, IL","$62,000 a year","A first job in accounting, with paid time to study for the CPA exam."
503,Senior Tax Accountant,Hale & Porter,"Chicago, IL","$105,000 a year","Lead corporate returns. You'll need a CPA and seven years of experience."
504,Data Entry Clerk,Calder Insurance,"Naperville, IL",$18 an hour,"Type claim forms into our system. This is an entry-level job."
