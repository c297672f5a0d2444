route,truck,weekday,pickups
Downtown,T-11,Monday,2880
Riverside,T-12,Monday,1080
Hillcrest,T-14,Monday,504
Old Town,T-15,Monday,624
Northgate,T-17,Monday,1320
Lakeview,T-18,Monday,912
Mill Road,T-21,Monday,768
Airport,T-22,Monday,360
Downtown,T-12,Tuesday,2880
Riverside,T-14,Tuesday,1080
Hillcrest,T-15,Tuesday,504
Old Town,T-17,Tuesday,624
Northgate,T-18,Tuesday,1320
Lakeview,T-21,Tuesday,912
Mill Road,T-22,Tuesday,768
Airport,T-11,Tuesday,360
Downtown,T-14,Wednesday,2880
Riverside,T-15,Wednesday,1080
Hillcrest,T-17,Wednesday,504
Old Town,T-18,Wednesday,624
Northgate,T-21,Wednesday,1320
Lakeview,T-22,Wednesday,912
Mill Road,T-11,Wednesday,768
Airport,T-12,Wednesday,360
Downtown,T-15,Thursday,2880
Riverside,T-17,Thursday,1080
Hillcrest,T-18,Thursday,504
Old Town,T-21,Thursday,624
Northgate,T-22,Thursday,1320
Lakeview,T-11,Thursday,912
Mill Road,T-12,Thursday,768
Airport,T-14,Thursday,360
Downtown,T-17,Friday,2880
Riverside,T-18,Friday,1080
Hillcrest,T-21,Friday,504
Old Town,T-22,Friday,624
Northgate,T-11,Friday,1320
Lakeview,T-12,Friday,912
Mill Road,T-14,Friday,768
Airport,T-15,Friday,360
Downtown,T-15,Monday,2880
Riverside,T-17,Monday,1080
Hillcrest,T-18,Monday,504
Old Town,T-21,Monday,624
Northgate,T-22,Monday,1320
Lakeview,T-11,Monday,912
Mill Road,T-12,Monday,768
Airport,T-14,Monday,360
Downtown,T-17,Tuesday,2880
Riverside,T-18,Tuesday,1080
Hillcrest,T-21,Tuesday,504
Old Town,T-22,Tuesday,624
Northgate,T-11,Tuesday,1320
Lakeview,T-12,Tuesday,912
Mill Road,T-14,Tuesday,768
Airport,T-15,Tuesday,360
Downtown,T-18,Wednesday,2880
Riverside,T-21,Wednesday,1080
Hillcrest,T-22,Wednesday,504
Old Town,T-11,Wednesday,624
Northgate,T-12,Wednesday,1320
Lakeview,T-14,Wednesday,912
Mill Road,T-15,Wednesday,768
Airport,T-17,Wednesday,360
Downtown,T-21,Thursday,2880
Riverside,T-22,Thursday,1080
Hillcrest,T-11,Thursday,504
Old Town,T-12,Thursday,624
Northgate,T-14,Thursday,1320
Lakeview,T-15,Thursday,912
Mill Road,T-17,Thursday,768
Airport,T-18,Thursday,360
Downtown,T-22,Friday,2880
Riverside,T-11,Friday,1080
Hillcrest,T-12,Friday,504
Old Town,T-14,Friday,624
Northgate,T-15,Friday,1320
Lakeview,T-17,Friday,912
Mill Road,T-18,Friday,768
Airport,T-21,Friday,360
