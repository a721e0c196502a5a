grant_id,program,award_date,payment_date,amount,status
G101,Arts,2021-01-02,2021-03-17,75369.48,Active
G102,Sport,2021-01-20,2021-07-15,115379.12,Active
G103,Arts,2021-02-01,2021-07-24,128706.87,Active
G104,Arts,2021-02-03,2021-03-12,95326.49,Active
G105,Youth,2021-03-03,2021-07-19,114485.88,Active
G106,Sport,2021-03-10,2021-04-04,205780.56,Active
G107,Arts,2021-03-13,2021-04-06,164314.05,Active
G108,Arts,2021-03-27,2021-09-15,137929.22,Active
G109,Arts,2021-05-02,2021-05-31,68823.30,Active
G110,Arts,2021-05-04,2021-06-04,64140.95,Active
G111,Sport,2021-05-18,2021-08-25,112006.59,Canceled
G112,Sport,2021-05-31,2021-07-09,35238.30,Active
G113,Youth,2021-06-01,2021-08-31,76269.69,Active
G114,Arts,2021-06-04,2021-10-17,188239.19,Active
G115,Heritage,2021-06-10,2021-10-15,20905.32,Canceled
G116,Youth,2021-06-20,2021-09-13,110789.47,Active
G117,Arts,2021-06-24,2021-11-08,224714.97,Active
G118,Youth,2021-07-25,2021-08-24,54109.79,Active
G119,Sport,2021-08-27,2021-12-26,146182.15,Active
G120,Sport,2021-09-18,2022-03-07,167311.01,Active
G121,Arts,2021-09-23,2022-01-08,123055.93,Canceled
G122,Youth,2021-09-27,2021-11-09,126515.75,Canceled
G123,Arts,2021-10-03,2021-12-25,38905.51,Canceled
G124,Youth,2021-11-19,2022-05-17,10033.41,Active
G125,Youth,2021-12-26,2022-02-01,47412.86,Active
G126,Youth,2022-01-17,2022-03-02,154851.79,Active
G127,Youth,2022-01-24,2022-04-01,176768.03,Active
G128,Youth,2022-02-07,2022-08-21,135261.63,Active
G129,Youth,2022-02-11,2022-08-22,95521.66,Active
G130,Arts,2022-03-08,2022-05-14,137296.61,Active
G131,Arts,2022-05-26,2022-08-02,58175.62,Active
G132,Sport,2022-06-11,2022-10-16,205140.88,Active
G133,Arts,2022-07-07,2022-12-25,107054.17,Active
G134,Youth,2022-08-15,2022-09-11,28563.09,Active
G135,Heritage,2022-09-30,2023-01-13,10083.33,Active
G136,Sport,2022-11-09,2023-05-16,236935.47,Active
G137,Arts,2023-03-02,2023-05-07,215468.45,Active
G138,Arts,2023-04-01,2023-05-18,102610.81,Active
G139,Heritage,2023-07-16,2023-12-26,161246.23,Active
G140,Arts,2023-08-21,2023-12-15,138353.49,Active
G141,Sport,2023-09-25,2023-11-29,233867.21,Active
G142,Sport,2023-11-09,2024-01-16,48945.26,Active
G143,Arts,2023-11-16,2024-02-09,84996.17,Active
G144,Arts,2023-11-30,2024-02-17,219846.24,Active
