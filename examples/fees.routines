entry pay(express, member)
  fee = 0
  if express == 0 goto discount
  fee = 900
discount:
  if member == 0 goto done
  if express == 0 goto done
  fee = fee - 400    # members pay less
done:
  return fee
end
