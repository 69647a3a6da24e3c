import ./recommendation

type Allowed = anywhere | own_files_only | nowhere

fn where_allowed(written: Str) -> Allowed {
  text = "Host a\nProxyJump {written}"
  _ = config.parse(text) catch _ { return :nowhere }
  _ = recommendation.parse(text) catch _ { return :own_files_only }
  :anywhere
}

// These follow the table at the top of jumps.stet.
test where_allowed {
  "'none'"                       => :nowhere
  "none # direct"                => :nowhere
  "gate # a, b"                  => :nowhere
  "'gate'"                       => :own_files_only
  "gate#ours"                    => :own_files_only
  "gate:"                        => :own_files_only
  "gate:ssh"                     => :own_files_only
  "ssh://gate/"                  => :own_files_only
  "ssh://ann%40home@gate"        => :own_files_only
  "ssh://[::1]"                  => :own_files_only
  "edge,@gate"                   => :own_files_only
  "none"                         => :anywhere
  "gate # it's ours"             => :anywhere
  "%r@[::1]:22,ssh://ann@gate:2" => :anywhere
}
