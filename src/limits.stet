// Limits that differ from the server's defaults.

import server/http

// For a route whose work grows with the number of flues. Only the office can call these.
pub const whole_book = http.Options { time_limit: 120s, cpu: 10s, memory: 1 << 30 }
