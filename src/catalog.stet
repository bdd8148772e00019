// The tires and wheels that a studio stocks.
import ./fitment { Fitment }
import ./tires { Tire }
import ./wheels { Wheel }

pub data CatalogTire { name: Text, tire: Tire }
pub data CatalogWheel { name: Text, wheel: Wheel }
pub data Catalog { tires: List<CatalogTire>, wheels: List<CatalogWheel> }

// A tire and a wheel from the catalog, by their positions in it, and how they're fitted.
pub data CatalogPair { tire: Size, wheel: Size, fitment: Fitment }
