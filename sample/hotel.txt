โรงแรมบ้านทะเลดาวตั้งอยู่ริมหาดกะรนจังหวัดภูเก็ต ห่างจากหาดป่าตองเพียง 10 นาที ห้องพักทุกห้องมีระเบียงส่วนตัวให้ท่านนั่งตากลมชมพระอาทิตย์ตก

แขกของบ้านทะเลดาวสามารถใช้สระว่ายน้ำ สปา และWiFiฟรีได้ตลอดวัน เรามีร้านอาหารมากว่า 20 ปี และมีรถรับส่งไปตลาดป่าตองทุกเย็น ราคาเริ่มต้น 2,400 บาทต่อคืน (รวมอาหารเช้า)
