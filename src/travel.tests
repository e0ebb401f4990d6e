const home = Location { country: :britain, town: none }
const burnie = Location { country: :australia, town: "Burnie" }

test trip {
  home, home, :luxury       => Trip { km: 0, fare: 0, hotel: 0, fatigue: 0 }
  home, burnie, :budget     => Trip { km: 16_800, fare: 1088, hotel: 400, fatigue: 29 }
  burnie, burnie, :standard => Trip { km: 0, fare: 0, hotel: 850, fatigue: 0 }
  burnie, home, :luxury     => Trip { km: 16_800, fare: 5960, hotel: 0, fatigue: 4 }
}
