title: انقطاع الكهرباء في المستشفيات
event: تسرب الأمونيا في غرفة الضواغط
services: الشبكة الكهربائية, مولد احتياطي
safeguard: TELECOMMUNICATIONS room lock
  relies on: الشبكة الكهربائية
safeguard: مستشعرات الضغط والاستشعار
  relies on any of: الشبكة الكهربائية, مولد احتياطي
cause: فشل صمامات التنفيس والتشخيصات
  - TELECOMMUNICATIONS room lock
consequence: Cross-contamination
  - مستشعرات الضغط والاستشعار
