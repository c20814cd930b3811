// The shapes and colors that a thing can have. Their drawings are in art/.

pub type Percent = Int where 1 <= it <= 100

// A thing's size is its longest side, and each side here is a percentage of that.
pub table Shape | width: Percent | height: Percent {
  ball          | 100            | 100
  box           | 100            | 100
  grain         | 100            | 76
  pencil        | 100            | 8
  book          | 72             | 100
  apple         | 92             | 100
  die           | 100            | 100
  snowflake     | 88             | 100
  soccer_ball   | 100            | 100
  person        | 34             | 100
  dog           | 100            | 90
  cat           | 100            | 78
  bird          | 100            | 72
  fish          | 100            | 52
  bug           | 100            | 62
  whale         | 100            | 24
  flower        | 44             | 100
  tree          | 76             | 100
  car           | 100            | 36
  bus           | 100            | 28
  house         | 100            | 84
  school        | 100            | 40
  tower         | 30             | 100
  rocket        | 18             | 100
  eiffel_tower  | 38             | 100
  bridge        | 100            | 9
  mountain      | 99             | 100
  island        | 100            | 84
  hurricane     | 100            | 100
  proton        | 100            | 100
  nucleus       | 100            | 100
  wave          | 100            | 40
  atom          | 100            | 100
  water         | 100            | 84
  buckyball     | 100            | 96
  dna           | 59             | 100
  antibody      | 100            | 86
  virus         | 100            | 100
  phage         | 60             | 100
  bacterium     | 100            | 40
  blood_cell    | 100            | 100
  cell          | 100            | 84
  tardigrade    | 100            | 48
  moon          | 100            | 100
  earth         | 100            | 100
  planet        | 100            | 100
  saturn        | 100            | 42
  star          | 100            | 100
  orbit         | 100            | 100
  long_orbit    | 100            | 52
  bubble        | 100            | 100
  beam          | 100            | 10
  nebula        | 100            | 80
  cluster       | 100            | 100
  galaxy        | 100            | 100
  galaxies      | 100            | 100
  web           | 100            | 100
}

claim every shape: Shape { max(shape.width, shape.height) == 100 }

// Whether the shape's size is its height, and not its width.
pub fn Shape.is_tall(self) -> Bool { @height > @width }

pub table Color | css: Literal {
  red           | "#f0625d"
  orange        | "#f79a4b"
  yellow        | "#f7cf54"
  green         | "#63c47c"
  teal          | "#4fd0c5"
  blue          | "#5f9df7"
  violet        | "#a98bf5"
  pink          | "#f79ac8"
  tan           | "#d9b382"
  gray          | "#aab2c0"
  white         | "#f4f1ea"
}
