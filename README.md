# outlines
A geometry library that welds, subtracts and offsets shapes for a C++ laser cutting application.
