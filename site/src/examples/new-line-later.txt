Harbor Mobile
Service dates 11/15/26 - 12/14/26
Previous balance 126.40
Payment received, thank you (100.00)

PLANS
Priya 555-010-2210
Essentials 11/15 - 11/24 16.67
Unlimited Max 11/25 - 12/14 50.00
Sam 555-010-7743
Essentials 50.00
Nani 555-010-3358
Essentials 11/30 - 12/14 25.00

SERVICES
555-010-2210 Device protection 360 12.00

ONE-TIME CHARGES
555-010-3358 Activation fee 35.00

ACCOUNT CHARGES
Late fee 7.00
Paperless discount (5.00)
Employer discount, ends 12/14/26 (8.00)
Regulatory recovery fee 10.47
State and local taxes 12.18

Amount due 234.22
