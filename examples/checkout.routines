global discount = 0    # percent

entry checkout(price, is_member, coupon)
  discount = 0
  if is_member == 0 goto pay
  discount = 10
pay:
  redeem(coupon)
  amount = total(price)
  return amount
end

routine redeem(coupon)
  if coupon != 2027 goto done
  discount = 25
done:
end

routine total(price)
  saving = price * discount
  saving = saving / 100
  amount = price - saving
  return amount
end
