part of margins

pub proof fn surrounds_grow(less: Margin, more: Margin, mark: Mark) {
  require less.percent <= more.percent, less.image == more.image, less.image.contains(mark.rect)

  claim more.surround(mark).contains(less.surround(mark))

  product_grows(mark.rect.width(), less.percent, mark.rect.width(), more.percent)
  product_grows(mark.rect.height(), less.percent, mark.rect.height(), more.percent)
}
