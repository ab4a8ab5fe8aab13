Host gate
  HostName gate.example.com
  User jump

Host db*.prod
  User dba

Host db1.prod
  LocalForward 5432 localhost:5432

Host db2.prod
  LocalForward *:5432 localhost:5432
