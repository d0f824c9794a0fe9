NORTHSTAR WIRELESS
Billing period Nov 8 - Dec 7, 2026

Dana (555) 010-4417
Unlimited Start                  $45.00
iPhone 16 payment, 14 of 36      $27.78
Trade-in credit, 14 of 36       -$16.67
AutoPay discount                 -$5.00
Taxes and fees                    $4.12

Marcus (555) 010-8230
Unlimited Start                  $45.00
Galaxy S24 payment, 23 of 24     $33.33
Mobile Protect                   $17.00
Loyalty discount                -$10.00
AutoPay discount                 -$5.00
Taxes and fees                    $4.12

Zoe (555) 010-6652
Unlimited Start                  $45.00
Welcome promo, 12 of 12         -$15.00
AutoPay discount                 -$5.00
Taxes and fees                    $4.12

Theo (555) 010-9104
Unlimited Start                  $45.00
AutoPay discount                 -$5.00
Taxes and fees                    $4.12

Total due                       $212.92
