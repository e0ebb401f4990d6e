test prospect {
  Cut { direct: 200, qualifying: 250 }, 200   => :direct
  Cut { direct: 200, qualifying: 250 }, 250   => :qualify
  Cut { direct: 200, qualifying: 250 }, 251   => :out
  Cut { direct: 200, qualifying: none }, 500  => :qualify
  Cut { direct: none, qualifying: none }, 500 => :direct
}
