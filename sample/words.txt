# A small list to start from, with a word on each line.

# Hotels and rooms
โรงแรม
รีสอร์ท
ที่พัก
ห้อง
ห้องพัก
ห้องน้ำ
ห้องนอน
ห้องอาหาร
ห้องประชุม
พัก
พักผ่อน
เตียง
คู่
เดี่ยว
ระเบียง
วิว
สระ
สระว่ายน้ำ
ว่ายน้ำ
สปา
นวด
ฟิตเนส
ล็อบบี้
ลิฟต์
ชั้น
อาคาร
บ้าน
วิลล่า
สวน
เครื่องปรับอากาศ
ตู้เย็น
โทรทัศน์
อ่าง
อาบน้ำ
ฝักบัว
ผ้า
หมอน
โต๊ะ
เก้าอี้
ประตู
หน้าต่าง
ที่จอดรถ
อินเทอร์เน็ต
สิ่งอำนวยความสะดวก
บริการ
พนักงาน
ต้อนรับ
แขก
ผู้
ลูกค้า
ท่าน
คุณ
เรา
คน
เด็ก
ผู้ใหญ่
ครอบครัว
เพื่อน

# Booking
จอง
ราคา
บาท
คืน
วัน
วันนี้
วันหยุด
เดือน
ปี
เวลา
ชั่วโมง
นาที
เช้า
กลางวัน
เย็น
กลางคืน
ฟรี
ส่วนลด
พิเศษ
โปรโมชั่น
เริ่มต้น
รวม
ภาษี
ชำระ
เงิน
ยกเลิก
ติดต่อ
สอบถาม
โทร
เช็คอิน
เช็คเอาท์
เปิด
ปิด
ล่วงหน้า

# Food
อาหาร
อาหารเช้า
ร้าน
ร้านอาหาร
กาแฟ
ชา
เครื่องดื่ม
ผลไม้
ข้าว
ขนม
บุฟเฟต์
บาร์
อร่อย
สด
กิน
ดื่ม
รับประทาน
ไทย
นานาชาติ

# Places and travel
หาด
ชายหาด
ทราย
ทะเล
เกาะ
อ่าว
แหลม
ภูเขา
เขา
ดอย
ป่า
น้ำ
น้ำตก
แม่น้ำ
คลอง
วัด
ตลาด
เมือง
ใจกลาง
ถนน
ซอย
จังหวัด
อำเภอ
สนามบิน
สถานี
รถ
รถไฟ
รถไฟฟ้า
เรือ
ท่าเรือ
ห้าง
แหล่ง
ท่องเที่ยว
เที่ยว
เดิน
เดินทาง
เมตร
กิโลเมตร
ธรรมชาติ
บรรยากาศ
อากาศ
พระอาทิตย์
ดาว
ลม
แดด
ฝน
กรุงเทพ
เชียงใหม่
ภูเก็ต
พัทยา
กระบี่

# Verbs
มี
เป็น
คือ
อยู่
ตั้ง
ไป
มา
ได้
ให้
รับ
ส่ง
ใช้
ทำ
ดู
ชม
มอง
เห็น
นั่ง
นอน
เล่น
เข้า
ออก
ขึ้น
ลง
ตก
ตาก
หา
เลือก
พบ
สัมผัส
ตกแต่ง
ออกแบบ
ผ่อนคลาย
เพลิดเพลิน
สามารถ
ต้อง
ต้องการ
ชอบ
รัก
ขอ
เชิญ
ยินดี
ว่า
ติด

# Describing
ดี
สวย
สวยงาม
สะอาด
สะดวก
สบาย
เงียบ
สงบ
กว้าง
กว้างขวาง
ใหญ่
เล็ก
ใหม่
เก่า
หรู
หรูหรา
ทันสมัย
อบอุ่น
ปลอดภัย
ส่วนตัว
เหมาะ
ใกล้
ไกล
ห่าง
สูง
ขาว
ใส
ร้อน
กลม
ตา
มาก
น้อย
ครบ
ครบครัน
ที่สุด
สไตล์
แบบ
ขนาด
ระดับ

# Small words
ที่
ของ
และ
หรือ
แต่
กับ
ใน
บน
ใต้
ริม
หน้า
หลัง
ข้าง
กลาง
จาก
ถึง
สู่
เพื่อ
สำหรับ
โดย
ด้วย
พร้อม
ตลอด
ระหว่าง
ก่อน
เมื่อ
ถ้า
เพราะ
ซึ่ง
จะ
แล้ว
ยัง
ก็
ไม่
เพียง
เท่านั้น
กว่า
ประมาณ
ทุก
ทั้ง
หลาย
ต่าง
อีก
อย่าง
นี้
นั้น
นี่
แห่ง
การ
ความ
น่า
ต่อ
ละ
หนึ่ง
สอง
สาม
สี่
ห้า
สิบ
ร้อย
พัน

# Names from your corrections
