NORTHSTAR WIRELESS
Billing period Dec 8, 2026 - Jan 7, 2027

Dana (555) 010-4417
Unlimited Start, Nov 20 - Dec 7 -$27.00
Unlimited Plus, Nov 20 - Dec 7   $39.00
Unlimited Plus, Dec 8 - Jan 7    $65.00
iPhone 16 payment, 15 of 36      $27.78
AutoPay discount                 -$5.00
Taxes and fees                    $5.31

Marcus (555) 010-8230
Unlimited Start                  $45.00
Galaxy S24 payment, 24 of 24     $33.33
Mobile Protect                   $19.00
TravelPass, 3 days               $36.00
AutoPay discount                 -$5.00
Taxes and fees                    $4.12

Zoe (555) 010-6652
Unlimited Plus, Nov 26 - Dec 7   $26.00
Unlimited Plus, Dec 8 - Jan 7    $65.00
AutoPay discount                 -$5.00
Taxes and fees                    $5.31

Theo (555) 010-9104
Unlimited Start                  $45.00
PRM SVC 8841                      $9.99
Loyalty discount                -$10.00
AutoPay discount                 -$5.00
Taxes and fees                    $4.12

Total due                       $372.96
