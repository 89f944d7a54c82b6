// Follows an island's damaged houses, week by week, as they are repaired.
