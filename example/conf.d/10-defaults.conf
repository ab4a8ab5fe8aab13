Host reports.prod
  ProxyJump none
  ForwardAgent yes

Host *.prod
  User ops
  ProxyJump gate

Host *.lab
  ProxyJump relay.lab
