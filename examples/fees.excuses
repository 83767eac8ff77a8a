excuse fee "express can't be both 0 and not 0"
  from pay: fee = 0
  to pay: fee = fee - 400
