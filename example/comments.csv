id,reviewer,clause,quote,comment
DE-1,Weber,2.1,,Give the byte order.
DE-2,Weber,2.3,discard any frame,"Silently, or with an error?"
JP-1,Sato,4,shall replace its session key,Hourly is too often for a coin cell.
JP-2,Sato,4,audit log,How long is it kept?
US-1,Ortiz,3,thirty seconds,Gateways need longer.
US-2,Ortiz,5,,Four digits are too few.
