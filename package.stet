stet 55

limits demo/durable.stet
  may edit $1
