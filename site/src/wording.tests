import ./rules/load { Figure, Product }

expect exact(Figure.units(141_250)) == "1,412.50"
expect exact(Figure.units(-5)) == "−0.05"
expect exact(Product.units(12_345_000)) == "1,234.50"
expect signed(Product.units(1)) == "+0.0001"
expect signed(Product.units(-10)) == "−0.001"
expect signed(Figure.units(0)) == "0.00"
