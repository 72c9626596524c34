test is_timeout {
  :timed_out                    => true
  :not_sent(:timed_out)         => true
  :truncated(206, :stalled)     => true
  :truncated(206, :out_of_time) => true
  :truncated(503, :timed_out)   => true
  :truncated(206, :ended_early) => false
  :not_sent(:peer_closed)       => false
  :lost(:no_response)           => false
  :canceled(none)               => false
}
