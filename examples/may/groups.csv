group,category
Household,Food
Household,Housing
Transport,Transport
