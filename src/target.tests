test is_origin {
  "https://staging.example"               => true
  "http://10.0.0.7:8080"                  => true
  "http://[fd00::7]:8080"                 => true
  ""                                      => false
  "staging.example"                       => false
  "https://"                              => false
  "ftp://staging.example"                 => false
  "https://staging.example/shop"          => false
  "https://staging.example?a=1"           => false
  "https://staging.example#top"           => false
  "https://staging.example@live.example"  => false
  `https://live.example\.staging.example` => false
}
