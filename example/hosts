# A host's name, and then its groups.
db1.prod      production databases
db2.prod      production databases
reports.prod  production
build.lab
