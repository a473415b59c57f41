import server/http

// For a route whose body has grids. This fits a plan of the largest size, even if it's indented.
pub const whole_site = http.Options { max_body: 16 << 20, cpu: 2s }
