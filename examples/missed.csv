date,route,truck,cost,causes
2026-09-07,Downtown,T-11,60.48,Blocked by parked cars
2026-09-07,Old Town,T-15,60.25,Blocked by parked cars
2026-09-07,Old Town,T-15,41.68,Wrong address
2026-09-07,Northgate,T-17,55.67,Lift arm fault;Cart not out
2026-09-07,Lakeview,T-18,36.80,Wrong address
2026-09-07,Airport,T-22,28.33,Overweight cart
2026-09-08,Old Town,T-17,32.91,Blocked by parked cars
2026-09-08,Old Town,T-17,74.14,Blocked by parked cars
2026-09-08,Old Town,T-17,64.73,Blocked by parked cars
2026-09-08,Mill Road,T-22,24.46,Cart not out
2026-09-09,Old Town,T-18,23.20,Blocked by parked cars
2026-09-09,Northgate,T-21,53.17,Blocked by parked cars
2026-09-09,Northgate,T-21,22.32,Cart not out
2026-09-09,Lakeview,T-22,30.80,Blocked by parked cars
2026-09-10,Downtown,T-15,23.54,Cart not out
2026-09-10,Downtown,T-15,10.72,Cart not out
2026-09-10,Riverside,T-17,18.06,Cart not out
2026-09-10,Old Town,T-21,30.56,Blocked by parked cars
2026-09-10,Lakeview,T-11,44.49,Blocked by parked cars
2026-09-11,Downtown,T-17,58.13,Lift arm fault
2026-09-11,Downtown,T-17,56.74,Lift arm fault
2026-09-11,Downtown,T-17,36.06,Overweight cart
2026-09-11,Hillcrest,T-21,26.28,Blocked by parked cars
2026-09-11,Hillcrest,T-21,20.11,Cart not out
2026-09-11,Old Town,T-22,65.07,Blocked by parked cars;Overweight cart
2026-09-11,Northgate,T-11,11.25,Overweight cart
2026-09-11,Lakeview,T-12,30.22,Blocked by parked cars
2026-09-11,Mill Road,T-14,29.27,Cart not out
2026-09-14,Downtown,T-15,38.80,Blocked by parked cars;Overweight cart
2026-09-14,Downtown,T-15,39.66,Ran out of shift time
2026-09-14,Riverside,T-17,25.48,Locked gate
2026-09-14,Old Town,T-21,48.86,Blocked by parked cars
2026-09-14,Lakeview,T-11,21.56,Overweight cart
2026-09-14,Mill Road,T-12,31.26,Blocked by parked cars;Ran out of shift time
2026-09-15,Downtown,T-17,62.74,Lift arm fault;Cart not out
2026-09-15,Old Town,T-22,36.45,Blocked by parked cars
2026-09-15,Lakeview,T-12,20.54,Cart not out
2026-09-15,Mill Road,T-14,36.45,Blocked by parked cars
2026-09-16,Riverside,T-21,51.20,Wrong address
2026-09-16,Old Town,T-11,28.78,Blocked by parked cars
2026-09-17,Downtown,T-21,23.22,Overweight cart;Ran out of shift time
2026-09-17,Downtown,T-21,38.76,Other
2026-09-17,Old Town,T-12,26.60,Blocked by parked cars
2026-09-17,Airport,T-18,45.25,Blocked by parked cars
2026-09-18,Downtown,T-22,40.49,Ran out of shift time
2026-09-18,Downtown,T-22,59.53,Ran out of shift time
2026-09-18,Downtown,T-22,43.62,Ran out of shift time
2026-09-18,Downtown,T-22,49.35,Ran out of shift time
2026-09-18,Downtown,T-22,41.61,Ran out of shift time
2026-09-18,Riverside,T-11,13.48,Cart not out
2026-09-18,Hillcrest,T-12,19.75,Ran out of shift time
2026-09-18,Hillcrest,T-12,25.91,Overweight cart
2026-09-18,Old Town,T-14,40.95,Blocked by parked cars
2026-09-18,Old Town,T-14,27.72,Blocked by parked cars
2026-09-18,Lakeview,T-17,45.73,Lift arm fault
2026-09-18,Lakeview,T-17,53.02,Wrong address
2026-09-21,Downtown,T-11,27.34,Blocked by parked cars
2026-09-21,Riverside,T-12,10.20,Cart not out;Ran out of shift time
2026-09-21,Old Town,T-15,40.52,Blocked by parked cars
2026-09-21,Old Town,T-15,35.34,Blocked by parked cars
2026-09-21,Northgate,T-17,34.14,Blocked by parked cars
2026-09-21,Northgate,T-17,16.14,Cart not out
2026-09-21,Northgate,T-17,22.71,Road works
2026-09-21,Airport,T-22,28.75,Cart not out
2026-09-22,Old Town,T-17,50.92,Blocked by parked cars
2026-09-22,Old Town,T-17,57.69,Lift arm fault
2026-09-22,Mill Road,T-22,27.76,Wrong address
2026-09-23,Downtown,T-14,56.03,Blocked by parked cars
2026-09-23,Downtown,T-14,47.39,Lift arm fault;Overweight cart
2026-09-23,Downtown,T-14,25.17,Dog;Blocked by parked cars
2026-09-23,Riverside,T-15,17.89,Cart not out
2026-09-23,Old Town,T-18,40.39,Blocked by parked cars
2026-09-23,Old Town,T-18,32.19,Blocked by parked cars
2026-09-23,Northgate,T-21,14.84,Cart not out
2026-09-24,Downtown,T-15,28.65,Ran out of shift time;Cart not out
2026-09-24,Downtown,T-15,31.35,Wrong address
2026-09-24,Downtown,T-15,24.96,Wrong address
2026-09-24,Downtown,T-15,17.09,Locked gate
2026-09-24,Old Town,T-21,51.41,Blocked by parked cars
2026-09-24,Northgate,T-22,33.88,Blocked by parked cars
2026-09-24,Northgate,T-22,46.55,Ran out of shift time
2026-09-25,Downtown,T-17,44.22,Lift arm fault
2026-09-25,Downtown,T-17,51.46,Lift arm fault
2026-09-25,Downtown,T-17,82.95,Lift arm fault
2026-09-25,Hillcrest,T-21,33.06,Ran out of shift time
2026-09-25,Old Town,T-22,18.79,Blocked by parked cars
2026-09-25,Old Town,T-22,50.78,Ran out of shift time
2026-09-25,Northgate,T-11,27.24,Cart not out
2026-09-25,Lakeview,T-12,39.99,Lift arm fault
2026-09-25,Lakeview,T-12,38.85,Ran out of shift time
2026-09-28,Downtown,T-15,36.59,Wrong address
2026-09-28,Downtown,T-15,45.31,Other
2026-09-28,Riverside,T-17,14.15,Cart not out
2026-09-28,Northgate,T-22,16.87,Cart not out
2026-09-29,Downtown,T-17,23.79,Cart not out
2026-09-29,Lakeview,T-12,88.26,Lift arm fault;Cart not out
2026-09-29,Lakeview,T-12,44.12,Ran out of shift time
2026-09-30,Downtown,T-18,22.96,Cart not out
2026-09-30,Downtown,T-18,46.21,Locked gate
2026-09-30,Riverside,T-21,41.64,Wrong address
2026-09-30,Northgate,T-12,32.46,Ran out of shift time
2026-09-30,Mill Road,T-15,43.88,Blocked by parked cars
2026-10-01,Downtown,T-21,38.48,Dog
2026-10-01,Old Town,T-12,51.00,Cart not out;Ran out of shift time
2026-10-01,Northgate,T-14,17.27,Cart not out;Ran out of shift time
2026-10-02,Downtown,T-22,89.17,Ran out of shift time
2026-10-02,Downtown,T-22,33.42,Ran out of shift time
2026-10-02,Northgate,T-15,45.49,Ran out of shift time
2026-10-02,Northgate,T-15,30.32,Ran out of shift time
2026-10-02,Northgate,T-15,36.54,Ran out of shift time
2026-10-02,Lakeview,T-17,63.64,Lift arm fault
2026-10-02,Lakeview,T-17,38.37,Locked gate
2026-10-05,Downtown,T-11,70.48,Lift arm fault;Ran out of shift time
2026-10-05,Hillcrest,T-14,32.64,Other
2026-10-05,Old Town,T-15,28.49,Blocked by parked cars
2026-10-05,Old Town,T-15,29.90,Dog
2026-10-05,Northgate,T-17,91.46,Lift arm fault
2026-10-05,Northgate,T-17,34.82,Ran out of shift time
2026-10-05,Northgate,T-17,37.64,Locked gate
2026-10-05,Lakeview,T-18,23.86,Cart not out
2026-10-05,Mill Road,T-21,22.75,Overweight cart
2026-10-06,Downtown,T-12,22.51,Cart not out
2026-10-06,Downtown,T-12,23.55,Other
2026-10-06,Hillcrest,T-15,29.08,Cart not out
2026-10-06,Old Town,T-17,21.98,Blocked by parked cars
2026-10-06,Old Town,T-17,18.97,Blocked by parked cars
2026-10-06,Northgate,T-18,48.77,Blocked by parked cars
2026-10-06,Northgate,T-18,21.71,Cart not out
2026-10-06,Northgate,T-18,24.13,Overweight cart
2026-10-06,Lakeview,T-21,51.32,Ran out of shift time;Blocked by parked cars
2026-10-06,Lakeview,T-21,24.92,Cart not out
2026-10-06,Airport,T-11,32.78,Blocked by parked cars
2026-10-07,Riverside,T-15,13.72,Cart not out
2026-10-07,Hillcrest,T-17,97.72,Lift arm fault
2026-10-07,Old Town,T-18,69.39,Blocked by parked cars
2026-10-07,Lakeview,T-22,16.15,Cart not out
2026-10-08,Downtown,T-15,41.69,Blocked by parked cars
2026-10-08,Downtown,T-15,46.59,Blocked by parked cars
2026-10-08,Downtown,T-15,18.70,Cart not out
2026-10-08,Riverside,T-17,55.69,Lift arm fault
2026-10-08,Old Town,T-21,38.15,Blocked by parked cars
2026-10-08,Old Town,T-21,20.19,Blocked by parked cars;Ran out of shift time
2026-10-08,Northgate,T-22,47.22,Lift arm fault
2026-10-08,Mill Road,T-12,30.56,Other
2026-10-09,Downtown,T-17,27.20,Lift arm fault;Blocked by parked cars
2026-10-09,Downtown,T-17,59.12,Lift arm fault
2026-10-09,Downtown,T-17,50.98,Lift arm fault
2026-10-09,Riverside,T-18,49.35,Blocked by parked cars;Overweight cart
2026-10-09,Riverside,T-18,68.18,Ran out of shift time
2026-10-09,Riverside,T-18,14.25,Cart not out
2026-10-09,Hillcrest,T-21,46.35,Cart not out
2026-10-09,Old Town,T-22,33.49,Blocked by parked cars
2026-10-09,Old Town,T-22,56.85,Blocked by parked cars
2026-10-09,Northgate,T-11,41.74,Lift arm fault
2026-10-09,Northgate,T-11,12.04,Cart not out;Blocked by parked cars
2026-10-09,Northgate,T-11,14.24,Cart not out
2026-10-09,Mill Road,T-14,52.36,Ran out of shift time
2026-10-12,Old Town,T-21,29.97,Blocked by parked cars
2026-10-12,Old Town,T-21,21.53,Blocked by parked cars
2026-10-12,Northgate,T-22,36.30,Road works
2026-10-12,Mill Road,T-12,20.05,Overweight cart
2026-10-12,Airport,T-14,29.54,Wrong address
2026-10-13,Downtown,T-17,54.61,Lift arm fault
2026-10-13,Downtown,T-17,25.04,Cart not out
2026-10-13,Old Town,T-22,21.40,Cart not out
2026-10-13,Northgate,T-11,60.34,Blocked by parked cars
2026-10-13,Northgate,T-11,47.53,Wrong address
2026-10-13,Airport,T-15,96.56,Flooding;Cart not out
2026-10-14,Downtown,T-18,40.07,Blocked by parked cars
2026-10-14,Downtown,T-18,54.47,Lift arm fault;Blocked by parked cars
2026-10-14,Downtown,T-18,34.52,Flooding
2026-10-14,Old Town,T-11,34.61,Blocked by parked cars
2026-10-14,Old Town,T-11,50.26,Wrong address
2026-10-14,Old Town,T-11,31.25,Other
2026-10-15,Downtown,T-21,30.60,Cart not out
2026-10-15,Riverside,T-22,22.72,Overweight cart
2026-10-15,Old Town,T-12,46.69,Blocked by parked cars
2026-10-15,Northgate,T-14,37.23,Lift arm fault;Cart not out
2026-10-15,Lakeview,T-15,24.46,Cart not out
2026-10-15,Airport,T-18,61.00,Road works
2026-10-16,Downtown,T-22,34.57,Cart not out
2026-10-16,Riverside,T-11,37.08,Road works
2026-10-16,Old Town,T-14,69.91,Blocked by parked cars;Ran out of shift time
2026-10-16,Old Town,T-14,38.35,Blocked by parked cars
2026-10-16,Northgate,T-15,46.26,Ran out of shift time
2026-10-16,Lakeview,T-17,60.04,Lift arm fault
2026-10-16,Lakeview,T-17,49.42,Ran out of shift time
2026-10-16,Lakeview,T-17,41.64,Other
2026-10-16,Mill Road,T-18,31.89,Ran out of shift time
2026-10-16,Mill Road,T-18,16.44,Wrong address
2026-10-19,Riverside,T-12,27.19,Locked gate
2026-10-19,Hillcrest,T-14,12.43,Cart not out
2026-10-19,Old Town,T-15,30.58,Other
2026-10-19,Northgate,T-17,18.14,Overweight cart
2026-10-19,Lakeview,T-18,32.53,Overweight cart
2026-10-19,Mill Road,T-21,32.06,Cart not out;Overweight cart
2026-10-19,Airport,T-22,19.84,Cart not out
2026-10-19,Airport,T-22,48.42,Overweight cart
2026-10-20,Downtown,T-12,39.05,Blocked by parked cars
2026-10-20,Downtown,T-12,21.14,Blocked by parked cars
2026-10-20,Downtown,T-12,20.50,Cart not out
2026-10-20,Downtown,T-12,24.01,Flooding;Overweight cart
2026-10-20,Old Town,T-17,31.18,Blocked by parked cars
2026-10-20,Old Town,T-17,40.88,Lift arm fault;Cart not out
2026-10-20,Lakeview,T-21,30.06,Overweight cart
2026-10-21,Downtown,T-14,45.56,Blocked by parked cars
2026-10-21,Downtown,T-14,15.09,Cart not out
2026-10-21,Downtown,T-14,13.08,Cart not out
2026-10-21,Downtown,T-14,21.57,Cart not out
2026-10-21,Hillcrest,T-17,53.05,Lift arm fault
2026-10-21,Lakeview,T-22,51.62,Ran out of shift time
2026-10-22,Downtown,T-15,38.29,Blocked by parked cars
2026-10-22,Downtown,T-15,24.69,Locked gate;Overweight cart
2026-10-22,Old Town,T-21,33.02,Blocked by parked cars
2026-10-22,Old Town,T-21,21.74,Blocked by parked cars
2026-10-22,Old Town,T-21,27.55,Blocked by parked cars
2026-10-22,Old Town,T-21,47.61,Ran out of shift time
2026-10-22,Old Town,T-21,25.00,Wrong address
2026-10-22,Northgate,T-22,44.14,Lift arm fault
2026-10-22,Lakeview,T-11,33.61,Blocked by parked cars
2026-10-22,Mill Road,T-12,41.46,Road works
2026-10-23,Downtown,T-17,59.42,Lift arm fault
2026-10-23,Old Town,T-22,28.89,Blocked by parked cars
2026-10-23,Northgate,T-11,49.78,Other
2026-10-23,Lakeview,T-12,56.18,Blocked by parked cars
2026-10-23,Mill Road,T-14,42.42,Ran out of shift time
2026-10-26,Riverside,T-17,29.79,Lift arm fault
2026-10-26,Riverside,T-17,19.58,Other
2026-10-26,Northgate,T-22,11.29,Blocked by parked cars
2026-10-26,Northgate,T-22,41.38,Dog
2026-10-27,Downtown,T-17,39.46,Lift arm fault
2026-10-27,Downtown,T-17,27.77,Cart not out
2026-10-27,Old Town,T-22,27.42,Blocked by parked cars
2026-10-27,Old Town,T-22,96.25,Lift arm fault
2026-10-27,Mill Road,T-14,43.52,Blocked by parked cars
2026-10-28,Downtown,T-18,30.54,Overweight cart
2026-10-28,Downtown,T-18,42.42,Road works
2026-10-28,Northgate,T-12,20.89,Overweight cart
2026-10-28,Lakeview,T-14,38.63,Blocked by parked cars;Ran out of shift time
2026-10-28,Lakeview,T-14,55.46,Ran out of shift time
2026-10-28,Airport,T-17,38.78,Locked gate
2026-10-29,Downtown,T-21,43.74,Wrong address
2026-10-29,Lakeview,T-15,21.26,Wrong address
2026-10-29,Mill Road,T-17,38.87,Lift arm fault;Overweight cart
2026-10-30,Downtown,T-22,39.27,Ran out of shift time
2026-10-30,Downtown,T-22,28.67,Ran out of shift time
2026-10-30,Downtown,T-22,33.63,Wrong address;Ran out of shift time
2026-10-30,Northgate,T-15,47.56,Blocked by parked cars
2026-10-30,Northgate,T-15,22.73,Locked gate
2026-10-30,Lakeview,T-17,36.31,Ran out of shift time
2026-10-30,Lakeview,T-17,25.51,Other
2026-11-02,Downtown,T-11,17.58,Cart not out
2026-11-02,Downtown,T-11,19.01,Locked gate
2026-11-02,Riverside,T-12,24.80,Overweight cart
2026-11-02,Riverside,T-12,19.35,Dog
2026-11-02,Old Town,T-15,39.50,Blocked by parked cars
2026-11-02,Old Town,T-15,77.35,Blocked by parked cars
2026-11-02,Old Town,T-15,47.26,Blocked by parked cars
2026-11-02,Northgate,T-17,63.10,Lift arm fault
2026-11-02,Northgate,T-17,67.37,Lift arm fault
2026-11-02,Northgate,T-17,45.25,Wrong address
2026-11-02,Mill Road,T-21,49.59,Blocked by parked cars
2026-11-02,Mill Road,T-21,51.91,Road works
2026-11-03,Downtown,T-12,60.23,Lift arm fault;Cart not out
2026-11-03,Downtown,T-12,40.66,Ran out of shift time;Cart not out
2026-11-03,Old Town,T-17,36.36,Blocked by parked cars
2026-11-04,Downtown,T-14,30.11,Blocked by parked cars
2026-11-04,Downtown,T-14,44.54,Blocked by parked cars
2026-11-04,Downtown,T-14,31.25,Cart not out;Overweight cart
2026-11-04,Downtown,T-14,30.34,Cart not out
2026-11-04,Downtown,T-14,21.38,Other
2026-11-04,Riverside,T-15,32.48,Other
2026-11-04,Old Town,T-18,25.62,Blocked by parked cars
2026-11-04,Northgate,T-21,28.49,Cart not out
2026-11-04,Lakeview,T-22,13.53,Cart not out
2026-11-05,Riverside,T-17,79.18,Lift arm fault
2026-11-05,Old Town,T-21,40.13,Blocked by parked cars
2026-11-05,Old Town,T-21,24.02,Blocked by parked cars
2026-11-05,Lakeview,T-11,16.21,Cart not out
2026-11-05,Mill Road,T-12,54.38,Ran out of shift time
2026-11-05,Mill Road,T-12,55.28,Other
2026-11-06,Downtown,T-17,142.83,Lift arm fault
2026-11-06,Riverside,T-18,20.57,Ran out of shift time
2026-11-06,Hillcrest,T-21,34.68,Ran out of shift time
2026-11-06,Old Town,T-22,27.75,Cart not out
2026-11-06,Lakeview,T-12,34.08,Blocked by parked cars
2026-11-09,Downtown,T-15,29.77,Blocked by parked cars
2026-11-09,Riverside,T-17,83.83,Lift arm fault
2026-11-09,Hillcrest,T-18,19.51,Cart not out
2026-11-09,Lakeview,T-11,31.45,Cart not out
2026-11-10,Downtown,T-17,30.51,Blocked by parked cars
2026-11-10,Downtown,T-17,29.70,Lift arm fault
2026-11-10,Riverside,T-18,43.90,Blocked by parked cars
2026-11-10,Old Town,T-22,44.73,Ran out of shift time
2026-11-10,Northgate,T-11,37.96,Wrong address
2026-11-10,Lakeview,T-12,15.15,Cart not out
2026-11-10,Lakeview,T-12,30.10,Wrong address
2026-11-11,Downtown,T-18,22.58,Dog
2026-11-11,Old Town,T-11,41.27,Blocked by parked cars
2026-11-12,Downtown,T-21,24.68,Blocked by parked cars
2026-11-12,Old Town,T-12,24.61,Blocked by parked cars;Cart not out
2026-11-12,Old Town,T-12,47.90,Lift arm fault
2026-11-13,Downtown,T-22,26.30,Ran out of shift time
2026-11-13,Downtown,T-22,52.51,Ran out of shift time;Blocked by parked cars
2026-11-13,Riverside,T-11,25.40,Ran out of shift time
2026-11-13,Old Town,T-14,35.16,Blocked by parked cars
2026-11-13,Old Town,T-14,37.19,Lift arm fault
2026-11-13,Old Town,T-14,45.54,Ran out of shift time
2026-11-13,Northgate,T-15,22.68,Locked gate
2026-11-13,Lakeview,T-17,43.87,Lift arm fault
2026-11-13,Lakeview,T-17,48.27,Lift arm fault;Ran out of shift time
2026-11-13,Lakeview,T-17,26.20,Ran out of shift time;Overweight cart
2026-11-13,Lakeview,T-17,28.82,Cart not out
2026-11-16,Downtown,T-11,33.62,Wrong address
2026-11-16,Hillcrest,T-14,34.06,Blocked by parked cars
2026-11-16,Old Town,T-15,23.67,Blocked by parked cars;Cart not out
2026-11-16,Mill Road,T-21,24.95,Cart not out
2026-11-17,Old Town,T-17,30.99,Ran out of shift time
2026-11-17,Old Town,T-17,41.26,Overweight cart
2026-11-17,Northgate,T-18,15.92,Cart not out
2026-11-17,Northgate,T-18,33.24,Flooding
2026-11-17,Lakeview,T-21,103.45,Blocked by parked cars
2026-11-17,Lakeview,T-21,21.24,Wrong address
2026-11-18,Downtown,T-14,30.20,Blocked by parked cars
2026-11-18,Downtown,T-14,46.34,Blocked by parked cars
2026-11-18,Downtown,T-14,74.17,Blocked by parked cars
2026-11-18,Old Town,T-18,33.14,Blocked by parked cars
2026-11-18,Old Town,T-18,32.42,Blocked by parked cars
2026-11-18,Mill Road,T-11,30.86,Lift arm fault
2026-11-18,Mill Road,T-11,56.05,Ran out of shift time
2026-11-19,Downtown,T-15,39.84,Blocked by parked cars
2026-11-19,Downtown,T-15,52.04,Blocked by parked cars
2026-11-19,Hillcrest,T-18,83.97,Lift arm fault
2026-11-19,Hillcrest,T-18,112.67,Road works
2026-11-19,Old Town,T-21,48.99,Blocked by parked cars
2026-11-19,Lakeview,T-11,33.94,Cart not out
2026-11-20,Downtown,T-17,93.66,Lift arm fault
2026-11-20,Downtown,T-17,28.16,Ran out of shift time
2026-11-20,Hillcrest,T-21,61.09,Ran out of shift time
2026-11-20,Old Town,T-22,43.83,Blocked by parked cars
2026-11-20,Old Town,T-22,30.60,Blocked by parked cars
2026-11-20,Old Town,T-22,17.09,Blocked by parked cars
2026-11-23,Old Town,T-21,39.40,Blocked by parked cars
2026-11-23,Old Town,T-21,35.87,Blocked by parked cars
2026-11-23,Northgate,T-22,55.41,Blocked by parked cars
2026-11-23,Lakeview,T-11,57.11,Flooding
2026-11-23,Airport,T-14,51.08,Blocked by parked cars
2026-11-24,Downtown,T-17,56.30,Blocked by parked cars
2026-11-24,Downtown,T-17,132.36,Lift arm fault;Blocked by parked cars
2026-11-24,Downtown,T-17,35.20,Lift arm fault
2026-11-24,Downtown,T-17,53.55,Lift arm fault
2026-11-24,Northgate,T-11,18.50,Overweight cart
2026-11-25,Downtown,T-18,87.54,Lift arm fault
2026-11-25,Riverside,T-21,19.50,Cart not out
2026-11-25,Lakeview,T-14,14.95,Cart not out
2026-11-26,Downtown,T-21,13.02,Cart not out
2026-11-26,Riverside,T-22,53.39,Blocked by parked cars
2026-11-26,Riverside,T-22,27.75,Overweight cart
2026-11-26,Hillcrest,T-11,24.44,Cart not out
2026-11-26,Old Town,T-12,48.43,Blocked by parked cars
2026-11-26,Old Town,T-12,26.98,Ran out of shift time
2026-11-26,Old Town,T-12,24.66,Cart not out
2026-11-26,Airport,T-18,41.86,Blocked by parked cars
2026-11-27,Downtown,T-22,30.43,Blocked by parked cars
2026-11-27,Downtown,T-22,29.00,Overweight cart;Cart not out
2026-11-27,Downtown,T-22,22.61,Locked gate
2026-11-27,Riverside,T-11,46.29,Blocked by parked cars
2026-11-27,Hillcrest,T-12,17.61,Cart not out
2026-11-27,Old Town,T-14,36.48,Ran out of shift time;Cart not out
2026-11-27,Northgate,T-15,57.60,Blocked by parked cars
2026-11-27,Northgate,T-15,50.26,Ran out of shift time
2026-11-27,Mill Road,T-18,43.91,Ran out of shift time
