group,category
Core,Housing
Core,Transport
