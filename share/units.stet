// The amounts that the page and the server both work with. A form shows the message that follows
// each `where`.

pub type Usd = Decimal(2)

pub type Inches = Int where 1 <= it <= 120, "Enter a height from 1 to 120 whole inches."
