Hosts @production
  Gateway gate
  Require ForwardAgent no

Together @databases
