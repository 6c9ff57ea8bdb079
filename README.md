# Walk the Dinner Rush

A full-screen terminal program that tests a kitchen's layout against a stack of orders.
