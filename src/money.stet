// Sums of money, in the office's one currency. They have at most 14 digits, so a client that reads
// JSON numbers as floats rounds nothing.

pub type Money = Decimal(2)

pub const max_amount: Money = 999_999_999_999.99

// The most that someone may approve in one request.
pub type Limit = Money where 0 <= it <= max_amount

// What a request asks for.
pub type Amount = Money where 0.01 <= it <= max_amount
