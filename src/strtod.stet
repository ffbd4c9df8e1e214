// The C library's strtod. strtod.c answers the port.

pub data Parsed {
  value: F64,
  consumed: Size,  // how many bytes of the text went into the value
}

pub port Strtod {
  parse(text: Str) readonly -> Parsed
}
