Include conf.d/*.conf

Host *
  ForwardAgent no
