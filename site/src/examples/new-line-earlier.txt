Harbor Mobile
Service dates 10/15/26 - 11/14/26
Previous balance 131.40
Payment received, thank you (131.40)

PLANS
Priya 555-010-2210
Essentials 50.00
Sam 555-010-7743
Essentials 50.00

SERVICES
555-010-2210 Device protection 12.00
555-010-7743 Music streaming 10.99

ACCOUNT CHARGES
Paperless discount (5.00)
Employer discount, ends 12/14/26 (8.00)
Regulatory recovery fee 6.98
State and local taxes 9.43

Amount due 126.40
